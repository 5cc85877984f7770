# Named the Way Clients Want

An HTTP delivery store that learns each client's file naming habits from examples, and arranges a translator's finished files to match.
