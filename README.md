# Best Price Ride Capping

An HTTP service that charges pay-as-you-go bike riders what the cheapest mix of passes and single
fares would have cost them in hindsight.
