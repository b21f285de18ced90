# noise_audit

A Stet package that looks for evidence that a noisy statistic reveals more than its differential privacy claim allows.
