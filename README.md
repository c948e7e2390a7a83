# Parcel Sort Plan Editor

An HTTP service, on Postgres, in which a sorting centre's staff maintain the plan that maps postal codes to chutes.
