# Spelling Table Auditor

Audits the spelling tables in a Python script, without running it.
