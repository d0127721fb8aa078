{
  "installed": ["kernel-1", "raid-1", "tls-1"],
  "wanted": ["kernel-1", "raid-1", "tls-3"]
}
