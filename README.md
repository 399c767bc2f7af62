# Cases That Follow Daylight

An HTTP service that passes urgent support cases between regional shifts.
