# Creek Flow Record
An HTTP service that turns creek heights into flows and seasonal volumes.
