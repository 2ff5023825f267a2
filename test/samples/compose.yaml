# Don't edit the "generated" part by hand.
version: "3.9"

x-defaults: &defaults
  restart: 'unless-stopped'
  labels: {owner: "ops", 'team': 'it''s us', note: a "b" c}
x-greeting: &greeting "say \"hi\" to caf\u00E9"
x-tagged: !!str 'tagged'

services:
  web:
    <<: *defaults
    image: "registry.example\/web:1.4"
    description: Hits of the '90s, on a 5" disk
    ports: ["8080:80", '443:443',
      "53:53/udp"]
    environment:
      - "GREETING=hello"
      - 'EMPTY='
      - ''
      - URL=http://example.com/#top
      - &path "PATH=/bin"
    command: printf '<%s>' "MARK", other = "and MARK"
    healthcheck:
      test: ["CMD-SHELL", "printf '<%s>' \"MARK\" 'OFFER'"]  # it's "slow"
  worker:
    "quoted key": *greeting
    ? 'explicit key'
    : "explicit value"
    title: "Folded over
      two lines, isn't it"
    about: >
      "Quoted" prose that's
      'got stray quotes.
    entrypoint:
      - sh
      - -c
      - 'printf "<%s>" "MARK" ''OFFER'''
    command: sh -c
      "printf '<%s>' 'OFFER'"
    user:
      'nobody'
