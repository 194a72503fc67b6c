# Surely That Was a Bear

A campground at night, where hedgehogs combine small noises into the sound of something enormous.

    stet build
    tmp/main --listen 127.0.0.1:4000

Each player connects with a plain line client, such as `nc 127.0.0.1 4000`.
