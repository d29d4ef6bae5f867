# aircheck

A library for C that compares studio audio with a distant receiver's noisy copy. It's being built.
