.attempts small { white-space: normal }
