# Shared Volume Ownership Broker

An HTTP service, on Postgres, that decides when a volume may be attached to the containers of several tenants. SPEC.md describes it, and NOTES.md lists its rules.
