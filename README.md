# Promises After the Babies

A campaign duel for the terminal. See SPEC.md.
