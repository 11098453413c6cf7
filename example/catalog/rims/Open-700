{"effective_diameter": 602}
