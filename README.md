# Host firewall rule distributor

An HTTP service that turns statements about which applications may talk into firewall rules for each host.
