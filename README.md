# relief

Decides where to store relief supplies before knowing which disaster will come. SPEC.md describes it.
