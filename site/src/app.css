.tools { --gap: 0.15rem }
