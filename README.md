# Roaming Datagram Relay
A UDP relay that gives callers temporary addresses, admits only the peers that they invite, and
follows them from one network to another. PROTOCOL.md describes what a device sends.
