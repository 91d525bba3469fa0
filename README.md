# changedbytes

A Stet package that sends state updates as change masks and squeezed-together bytes. SPEC.md says what it's for, and NOTES.md lists its rules.
