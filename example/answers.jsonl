{"terminal":"till-1","action":"download","version":"2.0","until":"…"}
{"terminal":"till-1","action":"wait","reason":"last_working_terminal"}
{"terminal":"till-2","action":"wait","reason":"unsent_sales"}
{"terminal":"till-1","action":"install","version":"2.0","until":"…"}
{"terminal":"counter","action":"wait","reason":"low_battery"}
