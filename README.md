# Dinner From the Pantry

An HTTP service on Postgres that compares a household's pantry with published recipes.
