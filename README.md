# Duplicates Without Merging Twins
Groups likely duplicate birth entries for a clerk to review. SPEC.md says what it's for.
