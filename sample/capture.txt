=== crash report ===
Format: logcat 4242
Build: 4.1.0
01-07 10:00:00.123  4242  4242 E AndroidRuntime: FATAL EXCEPTION: main
01-07 10:00:00.123  4242  4242 E AndroidRuntime: a.b: 120.00 short
01-07 10:00:00.123   977   977 W Weather :     at a.a.a(SourceFile:5)
01-07 10:00:00.124  4242  4242 E AndroidRuntime:     at a.a.a(SourceFile:5)
01-07 10:00:00.124  4242  4242 E AndroidRuntime:     at a.c.a(SourceFile:2)
=== end of report ===
