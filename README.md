# Fiber Equipment Catalog

An HTTP service in which a broadband cooperative describes its fiber equipment, records what's
installed, and traces each household's light back to its source.

    stet build
    ADMIN_NAME=admin ADMIN_PASSWORD='a long password' tmp/main
