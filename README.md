# Notices for Neighboring Landowners

An HTTP service that sends a wind farm's work notices to the owners and tenants of every parcel
close enough to be affected.
