# These figures are only an example. Copy your own from each scheme's letters.

[Carer's Allowance]
first week = 2026-11-29        # a Sunday, so its weeks run from Sunday to Saturday
min hours = 35
break weeks = 4 in 26
max earnings = 196.00
max earnings from 2027-04-11 = 204.00
report changes = 28 days

[Attendance Allowance]
first week = 2026-11-30
places = hospital, care-home
max nights away = 28
link within = 28 days
report changes = 28 days
report stay start = 14 days
