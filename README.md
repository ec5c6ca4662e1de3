# shapes
A package that gives script objects compact fixed layouts through shared shapes. SPEC.md describes it.
