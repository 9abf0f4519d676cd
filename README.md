# catalog

Simulates file catalog servers that hand busy subtrees to quieter peers. See SPEC.md.
