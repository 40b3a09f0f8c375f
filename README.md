# The Hidden Mural

An HTTP service where painters design neighboring panels seeing only each other's edges.
