# tether
An invented capability processor, as a Stet package. Its pointers carry compressed bounds and a hidden validity tag.
