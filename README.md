# Getting Word Around the Island

An HTTP service that chooses which radio stations, churches and noticeboards should relay a recovery
notice so that every affected settlement hears it. SPEC.md describes it.
