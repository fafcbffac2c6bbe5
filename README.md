# Household Ration Periods

An HTTP service that works out food rations person by person and day by day, so that families who
split, reunite or move keep their proper share.
