# Expiring usage credits

An HTTP service that spends each customer's promotional and purchased credits, soonest expiry first, and reworks that order when a usage report arrives late.
