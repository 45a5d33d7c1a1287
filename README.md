# Casting the Touring Company

An HTTP service, on Postgres, that finds which plays a touring troupe can stage at each stop.
