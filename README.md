# Who Reads This Field

An HTTP schema registry that judges a proposed change by what the consumers running in an environment
read, and works out a safe deployment order.
