// Compares studio audio with a distant receiver's noisy copy of it.
