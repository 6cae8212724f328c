# Fan Curves and Duty Points

`fancurves` charts a fan from its test bench readings. SPEC.md says what it will do.
