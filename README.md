# adaptive

An adaptive concurrency limiter, as a Stet package. SPEC.md says what it's for.
