=== crash report ===
Format: logcat 4242
01-07 09:58:12.004  4242  4242 I Bank    : Build: 4.1.0
01-07 09:59:30.500   977   977 I Weather : Build: 4.2.0
01-07 10:00:00.123  4242  4242 E AndroidRuntime: FATAL EXCEPTION: main
01-07 10:00:00.123  4242  4242 E AndroidRuntime: a.b: 120.00 short
01-07 10:00:00.124  4242  4242 E AndroidRuntime:     at a.a.a(SourceFile:2)
=== end of report ===
