{"requests": 10, "per_seconds": 1}
