SHEET 1 ACBD Ann Lee
SHEET 2 cb,-a Bo
SHEET 4 AEAB Cy
MARK
