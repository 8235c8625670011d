# Latecomers to Shared Cabling

A library that charges households joining a resident-funded network for the equipment they share,
and refunds the neighbors who paid for it. It's in src/cabling/.
