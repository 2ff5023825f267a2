---
apiVersion: v1
kind: ConfigMap
metadata:
  name: 'settings'
  annotations:
    applied.json: '{"note": "a MARK"}'
    escaped.json: "{\"note\": \"a MARK\"}"
data:
  motd: |
    "Twas brillig, and it's
    'ere we go
  app.json: |
    {
      "note": "a MARK",
      "list": ["b MARK"]
    }
  app.yaml: |
    # The app's own settings.
    - note: "a MARK"
  app.toml: |-
    title = "a MARK"
  "start.sh": |  # it's run at boot
    #!/bin/sh
    # Don't fail.
    printf '<%s>' key: "MARK"
    printf '<%s>' "a" = "MARK"
    cat <<END
    It's up.
    END
    printf '<%s>' - 'OFFER'
--- # The "second" document
apiVersion: apps/v1
kind: Deployment
spec:
  template:
    spec:
      containers:
      - name: "web"
        command: ["/bin/sh", '-c']
        args:
        - |
          printf '<%s>' "MARK"

          printf '<%s>' a, 'OFFER'
        - - "nested"
          - 'list'
        - >-
          printf '<%s>'
          "MARK"
        env:
        - {name: "A", value: 'b'}
        - name: B
          value: "c" # don't
      - name: 'sidecar'
        args:
        - sh -c 'printf "<%s>" "OFFER"'
        - "last"
...
--- "a whole document"
