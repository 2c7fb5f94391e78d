# bloom
A blocked Bloom filter, which lets a parcel sorter rule out nearly every label before it asks the slow redirection register. SPEC.md describes it, and NOTES.md has its rules.
