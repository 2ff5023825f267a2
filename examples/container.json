{
  "name": "caf\u00E9-api",
  "image": "registry.example\/cafe:1.4",
  "healthcheck": "sh -c \"curl -s -d '{\\\"note\\\": \\\"say \\\\\\\"hi\\\\\\\"\\\"}' localhost:$PORT\/ping\""
}
