CCSDS_OMM_VERS      = 2.0
COMMENT A made-up orbit, just before two boundaries.
OBJECT_NAME         = IMAGER 7
OBJECT_ID           = 2026-214C
CENTER_NAME         = EARTH
REF_FRAME           = TEME
TIME_SYSTEM         = UTC
MEAN_ELEMENT_THEORY = SGP4
EPOCH               = 2026-12-31T23:59:59.999800
MEAN_MOTION         = 15.19234567 [rev/day]
ECCENTRICITY        = 0.00123456
INCLINATION         = 97.4012 [deg]
RA_OF_ASC_NODE      = 359.99997 [deg]
ARG_OF_PERICENTER   = 88.1 [deg]
MEAN_ANOMALY        = 272.1625 [deg]
NORAD_CAT_ID        = 100417
ELEMENT_SET_NO      = 999
REV_AT_EPOCH        = 1532
BSTAR               = 0.000999996
MEAN_MOTION_DOT     = 0.00004521
MEAN_MOTION_DDOT    = 0
