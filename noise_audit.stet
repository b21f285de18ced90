// Looks for evidence that a noisy statistic reveals more than its differential privacy claim
// allows.

pub module
