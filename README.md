# Price Collectors' Rounds

An HTTP service for a consumer price index team. SPEC.md says what it's for.
