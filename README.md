# Lock Loss Watchdog
Watches a timing daemon's servo logs, and predicts when a holdover will exceed its error budget.
