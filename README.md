# Alpaca Mating Planner

Ranks possible sires for an alpaca by how inbred the cria would be. So far it loads the records.
