# Team World Clock

A full-screen terminal program that shows when a scattered team is working.
