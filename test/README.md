# Tests
`stet test` runs every .tests file. `stet test --scripts` also runs the scripts, which are the files
directly in this folder.

| Where | What goes there |
|-|-|
| test/examples/ | What a user sees, with a file for each subject. |
| test/models/ | Comparisons with slow versions that compare every pair. Those call nothing of the package's, and share no code with it or with each other. |
| test/ | Scripts, for what only a whole program shows: large inputs, memory, and use from a new project. |
| test/support/ | What several tests or scripts share. |
| timing/ | Programs that have limits on their time. A script builds and runs each one, since a program in test/ would be run without optimizing. |
| pareto.tests | Tests that need the package's private names. |
