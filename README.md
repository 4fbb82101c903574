# Clinic Fridge Exposure Ledger

An HTTP service that tells clinic fridges which vaccine stock to show as usable or held. SPEC.md describes it, and NOTES.md has its rules.
