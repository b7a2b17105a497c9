# varied

Reorders scored results so that each page balances relevance against repetition.
