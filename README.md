# After a Token Leaks

An HTTP artifact store that traces what a leaked token read and wrote. SPEC.md describes it.
