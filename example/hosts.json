{"hosts": [
  {"name": "t1", "url": "http://127.0.0.1:8001", "limit": {"requests": 5, "per_seconds": 1}},
  {"name": "t2", "url": "http://127.0.0.1:8002", "limit": {"requests": 30, "per_seconds": 60}}
]}
