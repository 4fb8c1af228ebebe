{"type":"push","client":"acme","preview":"pr-1","revision":"a1","services":[{"name":"web","version":"a1","memory_mb":200,"calls":["db"]},{"name":"db","version":"16","memory_mb":500}]}
{"type":"push","client":"acme","preview":"pr-2","revision":"b7","services":[{"name":"web","version":"b7","memory_mb":200,"calls":["db"]},{"name":"db","version":"16","memory_mb":500}]}
{"type":"push","client":"zeta","preview":"pr-9","revision":"c3","services":[{"name":"db","version":"16","memory_mb":500}]}
