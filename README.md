# hotconfig

A library that watches a folder of config files for a Rust server. SPEC.md says what it's for, and NOTES.md has its rules.
