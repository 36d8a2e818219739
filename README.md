# Dropping products from stores

An HTTP service that reviews proposals to stop selling products in particular stores.
