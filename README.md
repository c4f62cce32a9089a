# planted

A Stet package that generates large sparse random graphs with known communities, hubs or ring neighborhoods. SPEC.md says what it has to do.
