# Label Formula Lookup Wire
A TCP server that gives ingredient nutrition facts in binary records. PROTOCOL.md has the layouts.
