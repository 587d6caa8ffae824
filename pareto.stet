// Keeps the best trade-offs among items that are judged on several criteria.

pub module
