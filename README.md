# slotting
A collection in which every item occupies one of the slots that it accepts.
