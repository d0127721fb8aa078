{
  "patches": [
    {"name": "kernel-1", "reboot": true},
    {"name": "kernel-2", "reboot": true, "supersedes": ["kernel-1"]},
    {"name": "kernel-3", "reboot": true, "supersedes": ["kernel-2"], "needs": ["firmware"]},
    {"name": "firmware", "reboot": true},
    {"name": "raid-1"},
    {"name": "raid-2", "supersedes": ["raid-1"]},
    {"name": "old-agent", "conflicts": ["firmware"]},
    {"name": "tls-1"},
    {"name": "tls-2", "supersedes": ["tls-1"], "withdrawn": true},
    {"name": "tls-3", "supersedes": ["tls-2"], "needs": ["tls-2"]}
  ],
  "supported": [
    {
      "name": "storage",
      "patches": ["kernel-1", "kernel-2", "kernel-3", "raid-1", "raid-2"],
      "combinations": [
        ["kernel-1", "raid-1"],
        ["kernel-2", "raid-1"],
        ["kernel-2", "raid-2"],
        ["kernel-3", "raid-2"]
      ]
    }
  ]
}
