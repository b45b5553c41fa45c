# Customs hall direction signs

An HTTP service that points a hall's electronic arrows toward suitable open lanes. SPEC.md is the
brief, and NOTES.md has the rules.
