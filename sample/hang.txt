=== crash report ===
Format: hang 4242
Build: 4.2.0
----- pid 4242 at 2027-01-07 10:00:00 -----
"main" prio=5 tid=1 Native
  at a.c.a(Native method)
  - locked <0x0a> (a a.c)
  at a.a.a(SourceFile:2)
----- pid 977 at 2027-01-07 10:00:00 -----
"main" prio=5 tid=1 Waiting
  at a.a.a(SourceFile:2)
=== end of report ===
