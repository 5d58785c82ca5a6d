# Preparing calibration solutions

An HTTP service that plans a series of dilutions around a laboratory's glassware.
